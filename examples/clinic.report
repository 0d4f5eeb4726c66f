LEAKS

leak 1: patient.diagnosis reaches log on line 23, through a decision
  32 | if patient.diagnosis == "measles" {  # patient.diagnosis is read, tested
  33 | alert();                             # decides whether alert is called
  23 | log("paging the isolation nurse");   # decides whether log is written

leak 2: patient.ssn reaches log on line 36, as data
  29 | log(label("id", last_four(patient.ssn)));  # patient.ssn is read, passed to last_four as number
  10 | last_seen = number;                        # stored in last_seen
  29 | log(label("id", last_four(patient.ssn)));  # comes out of last_four in last_seen
  36 | log(last_seen);                            # written to log

APPROVED RELEASES

release 1: last_four on line 29 releases patient.ssn to log on line 29
  29 | log(label("id", last_four(patient.ssn)));  # patient.ssn is read, passed to last_four as number
  11 | return number % 10000;                     # returned
  29 | log(label("id", last_four(patient.ssn)));  # comes back from last_four, MASKED, passed to label as value
  19 | return name + "=" + value;                 # returned
  29 | log(label("id", last_four(patient.ssn)));  # comes back from label, written to log

release 2: age_band on line 30 releases patient.age to metrics on line 30
  30 | metrics(age_band(patient.age));  # patient.age is read, passed to age_band as age
  15 | return age / 10 * 10;            # returned
  30 | metrics(age_band(patient.age));  # comes back from age_band, MASKED, written to metrics

Found 2 leaks and 2 approved releases.
