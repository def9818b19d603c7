date,event,lot,sacks,owner,to,grade
2026-09-01,receive,K101,40,Kericho Hills,,BP1
2026-09-15,sell,K101,40,Kericho Hills,Pwani Exports,
2026-10-05,collect,K101,20,Pwani Exports,,
2026-10-10,divide,K101,10,Pwani Exports,K101-A,
2026-10-10,sell,K101-A,10,Pwani Exports,Baraka Blenders,
2026-10-20,collect,K101,10,Pwani Exports,,
2026-11-05,collect,K101-A,10,Baraka Blenders,,
