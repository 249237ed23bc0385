{
  "easter": [
    "2026-04-05", "2027-03-28", "2028-04-16", "2029-04-01", "2030-04-21", "2031-04-13",
    "2032-03-28", "2033-04-17", "2034-04-09", "2035-03-25", "2036-04-13"
  ],
  "year_begins": "4th Sunday before December 25",
  "evenings": "higher_or_today",
  "ranks": [
    {"name": "feast of feasts", "on_collision": "omit", "blocks_transfers": true, "allows_mentions": false, "has_eve": true},
    {"name": "holy day", "on_collision": "omit", "blocks_transfers": true, "allows_mentions": false},
    {"name": "principal day", "on_collision": "transfer_later", "blocks_transfers": true, "allows_mentions": false, "has_eve": true},
    {"name": "solemnity", "on_collision": "transfer_later", "blocks_transfers": true, "allows_mentions": false, "has_eve": true},
    {"name": "feast of the Lord", "on_collision": "mention", "blocks_transfers": true, "has_eve": true},
    {"name": "Sunday", "on_collision": "mention", "blocks_transfers": true, "has_eve": true},
    {"name": "feast", "on_collision": "transfer_later", "transfer_within_days": 7, "blocks_transfers": true},
    {"name": "Lenten weekday", "on_collision": "mention", "is_ordinary": true},
    {"name": "memorial", "on_collision": "mention", "is_ordinary": true},
    {"name": "weekday", "on_collision": "omit", "is_ordinary": true}
  ],
  "seasons": [
    {"name": "Advent", "begins": "4th Sunday before December 25", "sundays": "principal day", "weekdays": "weekday"},
    {"name": "Christmastide", "begins": "December 25", "sundays": "Sunday", "weekdays": "weekday"},
    {"name": "Ordinary Time", "begins": "Monday after January 7", "sundays": "Sunday", "weekdays": "weekday"},
    {"name": "Lent", "begins": "46 days before Easter", "sundays": "principal day", "weekdays": "Lenten weekday"},
    {"name": "Holy Week", "begins": "Sunday before Easter", "sundays": "principal day", "weekdays": "holy day"},
    {"name": "Easter Week", "begins": "Easter", "sundays": "principal day", "weekdays": "holy day"},
    {"name": "Eastertide", "begins": "Sunday after Easter", "sundays": "principal day", "weekdays": "weekday"},
    {"name": "Ordinary Time", "begins": "50 days after Easter", "sundays": "Sunday", "weekdays": "weekday"}
  ],
  "feasts": [
    {"name": "Easter Day", "date": "Easter", "rank": "feast of feasts"},
    {"name": "Ash Wednesday", "date": "46 days before Easter", "rank": "holy day"},
    {"name": "Maundy Thursday", "date": "Thursday before Easter", "rank": "holy day"},
    {"name": "Good Friday", "date": "Friday before Easter", "rank": "holy day"},
    {"name": "Christmas Day", "date": "December 25", "rank": "feast of feasts"},
    {"name": "The Epiphany", "date": "January 6", "rank": "principal day"},
    {"name": "Palm Sunday", "date": "Sunday before Easter", "rank": "principal day"},
    {"name": "The Ascension", "date": "39 days after Easter", "rank": "principal day"},
    {"name": "Pentecost", "date": "7th Sunday after Easter", "rank": "principal day"},
    {"name": "Trinity Sunday", "date": "8th Sunday after Easter", "rank": "solemnity"},
    {"name": "Corpus Christi", "date": "60 days after Easter", "rank": "solemnity"},
    {"name": "The Sacred Heart", "date": "68 days after Easter", "rank": "solemnity"},
    {"name": "Christ the King", "date": "5th Sunday before December 25", "rank": "solemnity"},
    {"name": "Mary, Mother of God", "date": "January 1", "rank": "solemnity"},
    {"name": "St Joseph", "date": "March 19", "rank": "solemnity"},
    {"name": "The Annunciation", "date": "March 25", "rank": "solemnity"},
    {"name": "The Birth of John the Baptist", "date": "June 24", "rank": "solemnity", "on_collision": "transfer_earlier"},
    {"name": "St Peter and St Paul", "date": "June 29", "rank": "solemnity"},
    {"name": "The Assumption", "date": "August 15", "rank": "solemnity"},
    {"name": "All Saints", "date": "November 1", "rank": "solemnity"},
    {"name": "The Immaculate Conception", "date": "December 8", "rank": "solemnity"},
    {"name": "The Baptism of the Lord", "date": "Sunday after January 6", "rank": "feast of the Lord"},
    {"name": "The Presentation", "date": "February 2", "rank": "feast of the Lord"},
    {"name": "The Transfiguration", "date": "August 6", "rank": "feast of the Lord"},
    {"name": "Holy Cross", "date": "September 14", "rank": "feast of the Lord"},
    {"name": "St Mark", "date": "April 25", "rank": "feast"},
    {"name": "The Visitation", "date": "May 31", "rank": "feast"},
    {"name": "St James", "date": "July 25", "rank": "feast"},
    {"name": "St Matthew", "date": "September 21", "rank": "feast"},
    {"name": "St Luke", "date": "October 18", "rank": "feast"},
    {"name": "St Andrew", "date": "November 30", "rank": "feast"},
    {"name": "St Stephen", "date": "December 26", "rank": "feast"},
    {"name": "St John", "date": "December 27", "rank": "feast"},
    {"name": "The Holy Innocents", "date": "December 28", "rank": "feast"},
    {"name": "St Agnes", "date": "January 21", "rank": "memorial"},
    {"name": "St Perpetua and St Felicity", "date": "March 7", "rank": "memorial"},
    {"name": "St Patrick", "date": "March 17", "rank": "memorial"},
    {"name": "St Benedict", "date": "July 11", "rank": "memorial"},
    {"name": "St Francis", "date": "October 4", "rank": "memorial"},
    {"name": "St Lucy", "date": "December 13", "rank": "memorial"}
  ],
  "intentions": {
    "begin": "2026-11-29",
    "cycle": ["The sick", "Our parish", "Peace", "Children", "Prisoners", "Travelers", "The departed"]
  }
}
