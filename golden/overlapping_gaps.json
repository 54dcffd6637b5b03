{"requests":[{"id":1,"client":1,"service":{"stages":[{"attention":"hands_on","minutes":30}]},"stylists":[1],"windows":[{"start":1799280000,"end":1799366400}],"travel":20}],"gaps":[{"client":8,"stylist":1,"start":1799319600,"service":{"stages":[{"attention":"hands_on","minutes":30},{"attention":"unattended","minutes":30},{"attention":"hands_on","minutes":30}]}},{"client":9,"stylist":1,"start":1799321400,"service":{"stages":[{"attention":"hands_on","minutes":30},{"attention":"unattended","minutes":30},{"attention":"hands_on","minutes":160}]}}],"questions":[{"id":1,"topic":"offer","gap":{"client":8,"stylist":1,"start":1799319600,"service":{"stages":[{"attention":"hands_on","minutes":30},{"attention":"unattended","minutes":30},{"attention":"hands_on","minutes":30}]}},"plan":{"request":{"id":1,"client":1,"service":{"stages":[{"attention":"hands_on","minutes":30}]},"stylists":[1],"windows":[{"start":1799280000,"end":1799366400}],"travel":20},"stylist":1,"start":1799319600},"expires":1799313900,"state":"declined"}],"questions_sent":1,"still_passed_up":[]}
