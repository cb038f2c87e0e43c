box,capacity_mm,folder,title,thickness_mm,retention,event,event_date,hold
B-101,380,F-1001,Teller journals Q1,85,7,year end,2020-12-31,
B-101,,F-1002,Teller journals Q2,90,7,year end,2020-12-31,
B-101,,F-1003,Okafor mortgage,35,30,loan repaid,2021-06-18,
B-101,,F-1004,Wire transfer logs,70,5,year end,2021-12-31,
B-101,,F-1005,Night deposit slips,80,5,year end,2020-12-31,
B-102,380,F-1011,Alvarez mortgage,95,30,loan repaid,2022-03-04,
B-102,,F-1012,Brandt mortgage,80,30,loan repaid,2021-11-22,
B-102,,F-1013,Chen mortgage,90,30,loan repaid,2022-09-30,
B-103,380,F-1021,Declined applications,120,25 months,notice sent,2022-04-29,
B-103,,F-1022,Complaints 2019,90,5,case closed,2019-10-11,
B-103,,F-1023,Harlow accounts,40,5,account closed,2018-02-09,Harlow v. Bank
B-103,,F-1024,ATM balancing,110,3,year end,2021-12-31,
B-104,380,F-1031,Cashier's checks,150,5,year end,2019-12-31,
B-104,,F-1032,Stop payments,110,3,year end,2020-12-31,
B-104,,F-1033,Vault logs,100,2,year end,2022-12-31,
B-105,380,F-1041,Payroll 2022,140,7,year end,2022-12-31,
B-105,,F-1042,Payroll 2023,140,7,year end,2023-12-31,
B-105,,F-1043,Whitfield trust,30,10,trust ended,,
B-105,,F-1044,Vendor invoices,60,7,year end,2022-12-31,
B-106,380,F-1051,Dunmore trust,110,10,trust ended,,
B-106,,F-1052,Ellery estate,100,10,estate settled,,
B-106,,F-1053,Safe deposit leases,70,7,lease ended,,
B-107,380,F-1061,Car loans A-K,150,6,loan repaid,2023-05-31,
B-107,,F-1062,Car loans L-Z,150,6,loan repaid,2023-05-31,
B-107,,F-1063,Elm St. deed,30,25,branch sold,2024-08-15,
B-107,,F-1064,Elm St. survey,35,25,branch sold,2024-08-15,
