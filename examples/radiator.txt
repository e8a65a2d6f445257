contact owner Mia Chen, 0491 570 006
tolerance owner 10%
storage 45 a day

2027-01-04 08:00 estimate radiator 1800
2027-01-04 09:10 approve insurer radiator 1500
2027-01-04 09:20 approve owner radiator 300
2027-01-04 09:20 paid owner 100
2027-01-04 10:00 parts radiator 1100
2027-01-06 09:00 work radiator 750
2027-01-06 09:00 done radiator
2027-01-06 11:00 finding brakes 420
2027-01-06 11:00 unsafe brakes
2027-01-06 11:15 missed owner
