# Sixty places, drawn at random in a square, of which the first 12 are kept. Each got a duct to the
# nearest earlier place, and then the closest pairs were joined until there were 100 ducts. Each of
# the 20 trenches joins two random places, and costs 5 * 40^x thousand euros for a random x from 0
# to 1, so the costs vary widely. The chances were drawn from 0.1% to 4%. The budget is the price of
# the three dearest trenches.
keep p0 p1 p2 p3 p4 p5 p6 p7 p8 p9 p10 p11
place p12 p13 p14 p15 p16 p17 p18 p19 p20 p21 p22 p23 p24 p25 p26 p27 p28 p29 p30 p31 p32 p33 p34 p35 p36 p37 p38 p39 p40 p41 p42 p43 p44 p45 p46 p47 p48 p49 p50 p51 p52 p53 p54 p55 p56 p57 p58 p59
duct d0 p0 p1 3.7%
duct d1 p0 p8 0.8%
duct d2 p0 p11 2.6%
duct d3 p0 p19 0.6%
duct d4 p0 p39 2.4%
duct d5 p0 p43 0.8%
duct d6 p1 p2 0.3%
duct d7 p1 p12 3.9%
duct d8 p2 p3 0.2%
duct d9 p2 p4 1.3%
duct d10 p2 p32 1.2%
duct d11 p2 p33 0.8%
duct d12 p2 p41 3.1%
duct d13 p3 p5 1.4%
duct d14 p3 p7 0.4%
duct d15 p3 p18 0.2%
duct d16 p3 p21 3.5%
duct d17 p3 p42 2.8%
duct d18 p3 p53 4.0%
duct d19 p4 p6 0.7%
duct d20 p4 p13 1.7%
duct d21 p4 p46 0.5%
duct d22 p5 p30 1.5%
duct d23 p5 p31 0.5%
duct d24 p5 p44 2.0%
duct d25 p5 p45 2.3%
duct d26 p5 p57 2.8%
duct d27 p6 p10 1.2%
duct d28 p6 p16 0.4%
duct d29 p6 p20 3.3%
duct d30 p6 p51 3.0%
duct d31 p7 p34 0.3%
duct d32 p7 p42 3.9%
duct d33 p8 p9 0.7%
duct d34 p8 p14 2.6%
duct d35 p8 p40 1.3%
duct d36 p8 p47 1.7%
duct d37 p9 p38 2.3%
duct d38 p9 p40 3.1%
duct d39 p9 p43 3.7%
duct d40 p10 p15 1.1%
duct d41 p10 p16 1.4%
duct d42 p10 p23 0.4%
duct d43 p10 p51 1.1%
duct d44 p11 p19 1.1%
duct d45 p11 p31 2.2%
duct d46 p11 p44 3.4%
duct d47 p12 p17 1.7%
duct d48 p12 p37 0.8%
duct d49 p13 p46 3.9%
duct d50 p14 p40 2.9%
duct d51 p14 p47 1.2%
duct d52 p15 p27 0.1%
duct d53 p16 p22 3.1%
duct d54 p16 p51 2.7%
duct d55 p17 p37 3.7%
duct d56 p18 p25 3.3%
duct d57 p18 p53 2.0%
duct d58 p19 p44 2.3%
duct d59 p20 p26 2.5%
duct d60 p20 p56 1.7%
duct d61 p21 p48 1.0%
duct d62 p22 p24 3.6%
duct d63 p23 p28 0.1%
duct d64 p25 p29 3.0%
duct d65 p25 p30 0.6%
duct d66 p26 p35 2.2%
duct d67 p26 p52 0.3%
duct d68 p28 p56 3.5%
duct d69 p29 p30 1.8%
duct d70 p29 p36 0.9%
duct d71 p29 p49 1.6%
duct d72 p29 p59 3.1%
duct d73 p30 p44 2.3%
duct d74 p30 p57 4.0%
duct d75 p31 p44 1.9%
duct d76 p31 p45 2.3%
duct d77 p31 p57 3.8%
duct d78 p32 p33 4.0%
duct d79 p32 p41 0.9%
duct d80 p32 p49 2.0%
duct d81 p33 p34 2.5%
duct d82 p33 p41 2.7%
duct d83 p33 p49 0.6%
duct d84 p34 p41 0.1%
duct d85 p35 p52 3.9%
duct d86 p36 p59 1.3%
duct d87 p38 p43 2.2%
duct d88 p38 p50 1.1%
duct d89 p39 p40 1.6%
duct d90 p39 p43 1.5%
duct d91 p39 p47 2.9%
duct d92 p40 p47 2.5%
duct d93 p42 p53 3.7%
duct d94 p44 p45 2.7%
duct d95 p44 p57 0.3%
duct d96 p45 p57 2.6%
duct d97 p48 p54 3.7%
duct d98 p48 p58 2.7%
duct d99 p51 p55 0.3%
trench t0 p10 p28 1.1% 6000
trench t1 p28 p33 3.6% 131000
trench t2 p38 p48 0.3% 5000
trench t3 p31 p20 3.0% 16000
trench t4 p3 p51 2.7% 104000
trench t5 p12 p35 0.6% 200000
trench t6 p53 p46 0.1% 8000
trench t7 p25 p43 0.1% 23000
trench t8 p13 p0 0.1% 70000
trench t9 p52 p43 0.7% 35000
trench t10 p12 p7 1.3% 47000
trench t11 p55 p19 1.2% 14000
trench t12 p6 p30 2.6% 117000
trench t13 p40 p5 2.9% 5000
trench t14 p51 p50 1.7% 8000
trench t15 p8 p41 2.3% 34000
trench t16 p7 p55 0.2% 9000
trench t17 p2 p13 3.6% 62000
trench t18 p20 p23 0.3% 159000
trench t19 p54 p47 3.9% 173000
budget 532000
