{"requests":[{"id":1,"client":1,"service":{"stages":[{"attention":"hands_on","minutes":120}]},"stylists":[1],"windows":[{"start":1799280000,"end":1799366400}],"travel":20}],"gaps":[{"client":14,"stylist":1,"start":1799330400,"service":{"stages":[{"attention":"hands_on","minutes":30}]}}],"questions":[{"id":1,"topic":"offer","gap":{"client":14,"stylist":1,"start":1799330400,"service":{"stages":[{"attention":"hands_on","minutes":30}]}},"plan":{"request":{"id":1,"client":1,"service":{"stages":[{"attention":"hands_on","minutes":120}]},"stylists":[1],"windows":[{"start":1799280000,"end":1799366400}],"travel":20},"stylist":1,"start":1799330400},"expires":1799316600,"state":"declined"}],"questions_sent":1}
