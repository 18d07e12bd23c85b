crawl c1, pry mussels abc, go
shed a
crawl c1, pry mussels b, regrow a, go
crawl b1, pry mussels bc, regrow a, go
shed b
crawl b1, pry mussels c, regrow ab, go
crawl a1, pry mussels cd, regrow ab, go
crawl a2, pry mussels cd, regrow b, spawn 18, go
crawl a3, pry clams abc, regrow b, go
crawl a1, pry mussels cd, go
crawl b2, pry mussels cde, go
crawl c3, pry clams abc, go
crawl b3, pry clams abc, go
crawl d3, pry clams abc, spawn 44, go
crawl a3, pry clams abc, go
crawl a2, pry mussels cde, go
crawl e3, pry clams abc, go
crawl d3, pry clams abc, go
crawl c3, pry clams abc, go
crawl b3, pry clams abc, spawn 46, go
crawl b3, pry mussels cd, go
crawl a3, pry mussels cd, go
crawl c3, pry mussels cd, go
crawl d3, pry mussels c, go
crawl e3, pry mussels c, go
crawl d3, pry mussels c, spawn 19, go
crawl a3, pry clams abc, go
crawl e3, pry mussels cd, go
crawl e3, pry mussels c, go
crawl b3, pry clams abc, go
crawl d3, pry clams abc, go
crawl e3, pry clams abc, spawn 31, go
crawl e2, pry mussels cde, go
shed b
crawl e2, pry mussels c, go
crawl a2, pry limpets ac, go
crawl a3, pry mussels c, go
crawl e3, pry mussels c, go
crawl e2, pry mussels cd, spawn all, go
