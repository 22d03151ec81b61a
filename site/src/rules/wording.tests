expect words(1) == "1 word" and words(1200) == "1,200 words"
expect long_date(time.Date { year: 2027, month: 1, day: 10 }) == "Sunday 10 January 2027"
