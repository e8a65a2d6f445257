# A 4WD and a hired camper trailer, towed in after hitting a kangaroo.
contact owner Mia Chen, 0491 570 006
contact insurer Spinifex Mutual, claim 88213
contact rental Red Dust Campers
tolerance owner 10%
tolerance insurer 5% up to 75.00
grace 48h

2027-01-04 08:00 estimate radiator 1800.00
2027-01-04 08:00 unsafe radiator
2027-01-04 08:00 refer radiator to insurer
2027-01-04 08:00 estimate trailer-hitch 350.00
2027-01-04 08:00 refer trailer-hitch to rental
2027-01-04 08:00 estimate aircon 600.00
2027-01-04 08:30 unclear insurer radiator         # the line dropped
2027-01-04 09:10 approve insurer radiator 1500.00
2027-01-04 09:20 approve owner radiator 300.00    # the excess
2027-01-04 09:20 approve owner aircon 600.00
2027-01-04 09:40 missed rental
2027-01-04 10:00 parts radiator 1100.00
2027-01-04 10:00 parts aircon 240.00

2027-01-06 09:00 work radiator 200.00
2027-01-06 11:00 finding water-pump 420.00        # cracked, behind the radiator
2027-01-06 11:00 depends radiator on water-pump
2027-01-06 11:15 missed rental
2027-01-06 13:00 approve owner water-pump 420.00
2027-01-06 13:00 withdraw owner aircon            # she can't afford both
2027-01-06 13:30 approve rental trailer-hitch 350.00

2027-01-07 10:00 work water-pump 480.00           # seized bolts
2027-01-07 10:00 done water-pump
2027-01-07 14:00 work radiator 590.00
2027-01-07 14:00 done radiator
2027-01-07 15:00 work trailer-hitch 350.00
2027-01-07 15:00 done trailer-hitch
2027-01-07 15:10 missed owner                     # voicemail isn't notice
2027-01-08 08:15 told owner
