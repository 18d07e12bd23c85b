crawl c1, pry mussels abc, go
crawl b1, pry mussels abc, go
crawl b2, pry mussels abc, spawn 3, go
crawl a1, pry mussels ab, spawn 8, go
crawl a3, pry clams abc, spawn 8, go
crawl b3, pry clams abc, spawn 46, go
crawl c3, pry clams abc, go
crawl d3, pry clams abc, go
crawl c2, pry mussels abc, go
crawl d1, pry mussels ab, go
crawl b1, pry mussels ab, spawn 8, go
crawl b3, pry mussels ab, spawn 46, go
crawl c3, pry clams abc, go
crawl b3, pry clams abc, go
crawl a3, pry clams abc, go
crawl a1, pry mussels abc, go
crawl a2, pry mussels abc, spawn 8, go
crawl e2, pry mussels abc, spawn 46, go
crawl e3, pry clams abc, go
crawl e3, pry mussels ab, go
crawl d3, pry mussels a, go
crawl d3, pry clams abc, go
crawl e3, pry mussels a, go
crawl a3, pry mussels ab, spawn 18, go
crawl b3, pry clams abc, go
crawl b3, pry clams abc, go
crawl c3, pry clams abc, go
shed d
crawl c2, pry mussels abc, regrow d, go
crawl c3, pry mussels abc, regrow d, go
crawl e3, pry clams bcd, spawn 27, go
crawl b3, pry mussels ab, go
crawl a3, pry clams bcd, go
crawl e2, pry mussels ab, go
crawl a2, pry mussels ab, go
crawl e2, pry mussels ab, go
crawl a2, pry mussels abc, spawn all, go
crawl c2, pry mussels abc, go
crawl b2, pry mussels abc, regrow d, go
crawl a3, pry clams abc, regrow d, go
crawl d3, pry mussels abc, go
crawl b3, pry clams abc, go
crawl b2, pry mussels abc, spawn 30, go
crawl a2, pry mussels abc, go
crawl e2, pry mussels abc, go
settle c3 d3 d1 e2 e3
crawl a1, pry mussels abc, go
crawl b2, pry mussels ab, spawn 5, go
crawl c3, pry clams abc, spawn 4, go
crawl a3, pry mussels abc, spawn 44, go
crawl b3, pry clams abc, go
crawl c3, pry clams abc, go
crawl d3, pry clams abc, go
crawl e3, pry clams abc, go
settle a2
crawl a2, pry mussels abc, spawn 8, go
crawl c2, pry mussels ab, spawn 44, go
crawl b3, pry mussels ab, go
crawl b2, pry mussels a, go
crawl b2, pry mussels a, go
crawl a3, pry clams abc, go
settle d2 c2
crawl b2, pry limpets cd, go
crawl c2, pry mussels a, spawn 23, go
crawl b3, pry clams bcd, go
crawl e3, pry clams bcd, go
crawl b3, pry mussels a, go
crawl c3, pry clams abc, go
crawl a3, pry clams bcd, go
crawl b2, pry mussels abc, spawn 37, go
shed b
crawl c2, pry mussels a, go
crawl c3, pry mussels ac, go
crawl d3, pry clams acd, go
crawl d3, pry mussels ac, go
crawl e3, pry mussels ac, go
crawl e3, pry mussels a, spawn all, go
crawl d3, pry clams acd, go
settle e2 a2 e1 c1
crawl e3, pry clams acd, regrow b, go
crawl a3, pry clams cde, regrow b, go
spawn all, go
settle b2
crawl a3, pry mussels bcd, go
crawl a2, pry limpets abc, go
crawl a3, pry mussels a, regrow b, go
crawl b3, pry clams abc, regrow b, go
crawl c3, pry clams abc, go
crawl c2, pry limpets ab, go
crawl c2, pry mussels abc, go
crawl b3, pry mussels abc, spawn 32, go
crawl c3, pry clams bcd, go
crawl b3, pry clams abc, go
crawl a3, pry clams abc, go
crawl d3, pry clams abc, go
crawl e3, pry clams abc, spawn 7, go
crawl a2, pry limpets ab, spawn 42, go
crawl e3, pry mussels a, go
crawl e3, pry mussels a, go
crawl d3, pry mussels a, go
crawl a3, pry mussels a, go
crawl b3, pry mussels a, go
crawl b2, pry mussels a, go
crawl c2, pry mussels a, go
crawl b3, pry clams bcd, go
settle c3
crawl a3, pry clams abc, go
crawl d3, pry clams bcd, go
crawl c3, pry clams abc, go
crawl d3, pry mussels abcd, spawn 38, go
crawl c3, pry mussels abcd, go
crawl e3, pry clams bcd, go
crawl d2, pry mussels abc, go
crawl e3, pry mussels abc, go
crawl e2, pry limpets ab, go
shed b
crawl a2, pry limpets cd, spawn all, go
crawl a3, pry clams acd, go
crawl e3, pry clams acd, regrow b, go
crawl d3, pry clams abcd, regrow b, go
crawl c3, pry clams abc, regrow b, go
settle b1 c1 e1 a1
crawl b3, pry clams abc, go
crawl a2, pry mussels abc, spawn 37, go
crawl e2, pry mussels abcd, go
crawl d3, pry mussels abcd, go
settle e2
crawl d2, pry mussels abcd, go
crawl d3, pry mussels a, go
crawl d2, pry mussels abc, go
crawl c3, pry mussels a, spawn 32, go
crawl c3, pry clams abc, go
spawn all, go
crawl d3, pry clams abc, go
crawl a3, pry clams bcd, go
crawl b3, pry mussels abcd, go
crawl e3, pry clams bcd, spawn 21, go
crawl a2, pry mussels a, go
crawl b3, pry clams abc, go
crawl b3, pry mussels a, go
crawl e3, pry mussels abc, go
crawl e2, pry limpets cd, go
crawl d3, pry mussels a, spawn 27, go
crawl c3, pry mussels a, go
crawl c2, pry mussels a, go
crawl b3, pry mussels a, go
spawn all, go
crawl b3, pry clams bcd, go
crawl a3, pry clams abc, spawn 7, go
crawl c3, pry clams abc, go
crawl e3, pry clams abc, go
crawl c3, pry mussels abcd, go
crawl c3, pry mussels a, spawn 1, go
crawl d3, pry clams abc, spawn 1, go
crawl d3, pry mussels abc, spawn all, go
crawl d3, pry clams abc, go
crawl c3, pry clams abc, go
crawl d2, pry mussels abcd, go
crawl c2, pry mussels abcd, go
crawl b3, pry clams abc, spawn 2, go
crawl a3, pry mussels abcd, spawn 40, go
crawl a3, pry mussels abcd, go
shed a
crawl e3, pry clams bcd, regrow a, go
shed a
crawl e3, pry mussels bcd, regrow a, go
crawl d3, pry mussels abc, regrow a, go
crawl c3, pry mussels ab, regrow a, go
crawl b3, pry mussels abc, spawn 6, go
crawl b3, pry mussels abcd, go
crawl a3, pry clams bcd, go
crawl e3, pry clams abcd, go
crawl d3, pry clams bcd, go
crawl c3, pry clams bcd, spawn 5, go
crawl c2, pry mussels c, spawn 36, go
crawl c2, pry mussels ab, go
crawl c3, pry mussels ab, go
crawl b3, pry mussels abc, go
crawl a3, pry mussels c, go
crawl e3, pry mussels ab, go
crawl d3, pry mussels c, spawn 6, go
crawl c3, pry clams bcd, go
crawl c2, pry mussels ab, go
crawl c3, pry mussels ab, go
crawl c3, pry clams abcd, go
crawl d3, pry clams abcd, regrow c, go
crawl d3, pry mussels abc, spawn 15, go
crawl e3, pry mussels abcd, go
crawl e3, pry clams abcd, go
crawl e2, pry mussels abc, go
crawl e2, pry mussels abc, go
shed d
crawl e2, pry mussels ce, spawn 4, go
crawl e3, pry mussels c, spawn all, go
