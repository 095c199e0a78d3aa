{
  "leave_year_boundaries": ["2026-04-01", "2027-04-01", "2028-04-01"],
  "patterns": [
    {
      "from": "2026-04-01",
      "weeks": [
        {"mon": ["09:00-12:30", "13:00-17:00"], "tue": ["09:00-12:30", "13:00-17:00"], "wed": ["09:00-13:00"]},
        {"wed": ["13:00-17:00"], "thu": ["09:00-12:30", "13:00-17:00"], "fri": ["09:00-15:00"]}
      ]
    },
    {
      "from": "2027-09-01",
      "week_one": "2027-09-06",
      "weeks": [
        {"mon": ["22:00-06:00"], "tue": ["22:00-02:00", "02:30+1-06:00+1"]},
        {"thu": ["08:00-16:00"], "fri": ["08:00-16:00"], "sat": ["08:00-12:00"]}
      ]
    }
  ],
  "holidays": [
    {"date": "2027-01-01", "name": "New Year's Day"},
    {"date": "2027-03-26", "name": "Good Friday"},
    {"date": "2027-03-29", "name": "Easter Monday"},
    {"date": "2027-05-03", "name": "Early May"},
    {"date": "2027-05-31", "name": "Spring"},
    {"date": "2027-08-30", "name": "Summer"},
    {"date": "2027-12-27", "name": "Christmas Day"},
    {"date": "2027-12-28", "name": "Boxing Day"},
    {"date": "2028-01-03", "name": "New Year's Day"}
  ],
  "shutdowns": [{"dates": "2027-12-24..2027-12-31", "name": "Winter"}]
}
