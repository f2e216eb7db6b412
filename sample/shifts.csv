shift,worker,start,end,hourly_rate
101,Ana,2027-01-04 09:00,2027-01-04 17:00,20.00
102,Ben,2027-01-04 11:00,2027-01-04 16:45,18.50
103,Cy,2027-01-04 16:00,2027-01-05 00:30,22.00
104,Ben,2027-01-05 07:00,2027-01-05 13:15,18.50
105,Ana,2027-01-05 09:30,,20.00
