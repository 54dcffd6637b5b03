{"requests":[{"id":2,"client":2,"service":{"stages":[{"attention":"hands_on","minutes":60}]},"stylists":[2,1,2],"windows":[{"start":1799326800,"end":1799344800},{"start":1799312400,"end":1799323200}],"travel":20},{"id":3,"client":3,"service":{"stages":[{"attention":"hands_on","minutes":60}]},"stylists":[2,1,2],"windows":[{"start":1799326800,"end":1799344800},{"start":1799312400,"end":1799323200}],"travel":20}],"gaps":[{"client":99,"stylist":1,"start":1799337600,"service":{"stages":[{"attention":"hands_on","minutes":60}]}}],"questions":[{"id":2,"topic":"offer","gap":{"client":99,"stylist":1,"start":1799337600,"service":{"stages":[{"attention":"hands_on","minutes":60}]}},"plan":{"request":{"id":2,"client":2,"service":{"stages":[{"attention":"hands_on","minutes":60}]},"stylists":[2,1,2],"windows":[{"start":1799326800,"end":1799344800},{"start":1799312400,"end":1799323200}],"travel":20},"stylist":1,"start":1799337600},"expires":1799332350,"state":"declined","is_shared":false,"is_beaten":false},{"id":3,"topic":"offer","gap":{"client":99,"stylist":1,"start":1799337600,"service":{"stages":[{"attention":"hands_on","minutes":60}]}},"plan":{"request":{"id":3,"client":3,"service":{"stages":[{"attention":"hands_on","minutes":60}]},"stylists":[2,1,2],"windows":[{"start":1799326800,"end":1799344800},{"start":1799312400,"end":1799323200}],"travel":20},"stylist":1,"start":1799337600},"expires":1799332350,"state":"open","is_shared":false,"is_beaten":false}],"questions_sent":3,"still_passed_up":[{"request":{"id":1,"client":1,"service":{"stages":[{"attention":"hands_on","minutes":60}]},"stylists":[2,1,2],"windows":[{"start":1799326800,"end":1799344800},{"start":1799312400,"end":1799323200}],"travel":20},"stylist":1,"start":1799330400}]}
