module salonfiller

go 1.24
