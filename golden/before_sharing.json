{"requests":[{"id":1,"client":1,"service":{"stages":[{"attention":"hands_on","minutes":60}]},"stylists":[1],"windows":[{"start":1799280000,"end":1799366400}],"travel":20},{"id":2,"client":2,"service":{"stages":[{"attention":"hands_on","minutes":60}]},"stylists":[1],"windows":[{"start":1799280000,"end":1799366400}],"travel":20},{"id":3,"client":3,"service":{"stages":[{"attention":"hands_on","minutes":60}]},"stylists":[1],"windows":[{"start":1799280000,"end":1799366400}],"travel":20},{"id":4,"client":4,"service":{"stages":[{"attention":"hands_on","minutes":60}]},"stylists":[1],"windows":[{"start":1799280000,"end":1799366400}],"travel":20},{"id":5,"client":5,"service":{"stages":[{"attention":"hands_on","minutes":60}]},"stylists":[1],"windows":[{"start":1799280000,"end":1799366400}],"travel":20}],"gaps":[{"client":99,"stylist":1,"start":1799330400,"service":{"stages":[{"attention":"hands_on","minutes":60}]}}],"questions":[{"id":1,"topic":"offer","gap":{"client":99,"stylist":1,"start":1799330400,"service":{"stages":[{"attention":"hands_on","minutes":60}]}},"plan":{"request":{"id":1,"client":1,"service":{"stages":[{"attention":"hands_on","minutes":60}]},"stylists":[1],"windows":[{"start":1799280000,"end":1799366400}],"travel":20},"stylist":1,"start":1799330400},"expires":1799324700,"state":"open"}],"questions_sent":1,"still_passed_up":[]}
