shift,kind,start,end,interrupted
101,rest,2027-01-04 11:00,2027-01-04 11:10,
101,meal,2027-01-04 14:20,2027-01-04 14:50,
101,rest,2027-01-04 16:00,2027-01-04 16:10,
102,rest,2027-01-04 13:00,2027-01-04 13:10,
103,rest,2027-01-04 18:00,2027-01-04 18:06,
103,meal,2027-01-04 20:00,2027-01-04 20:30,yes
104,rest,2027-01-05 09:00,2027-01-05 09:10,
104,rest,2027-01-05 12:00,2027-01-05 12:10,
