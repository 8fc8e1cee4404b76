# The galley
seats: 48
meal lunch: 11:30
awake night: 16:30 to 09:00

# The daily helicopters
flight morning: 09:30
flight afternoon: 15:00

crew Production A: people 18, on 2 weeks, off 2 weeks, arrive 2026-12-28 morning
crew Production B: people 18, on 2 weeks, off 2 weeks, arrive 2027-01-11 morning
crew Drilling: people 22, on 2 weeks, off 3 weeks, arrive 2027-01-05 afternoon, shifts day night
crew Maintenance: people 12, on 3 weeks, off 3 weeks, arrive 2026-12-02 morning, leave afternoon

visitors Auditors: people 9, arrive 2027-01-08 morning, leave 2027-01-11 morning

# Fog
delay 2027-01-11 morning: until 2027-01-12 14:00
