module salonfiller

go 1.25
