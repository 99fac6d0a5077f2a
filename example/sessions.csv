date,sessions
2027-01-04,1900
2027-01-05,2100
2027-01-06,2000
