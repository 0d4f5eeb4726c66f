// A clinic's check-in desk, with two mistakes in it.
private input patient.ssn, patient.diagnosis, patient.age;
public input patient.ward;
public output log, metrics;
private output chart;

var last_seen = 0;

mask fn last_four(number) {
  last_seen = number;
  return number % 10000;
}

mask fn age_band(age) {
  return age / 10 * 10;
}

fn label(name, value) {
  return name + "=" + value;
}

fn alert() {
  log("paging the isolation nurse");
}

fn main() {
  chart(patient.ssn, patient.diagnosis);
  log(label("ward", patient.ward));
  log(label("id", last_four(patient.ssn)));
  metrics(age_band(patient.age));

  if patient.diagnosis == "measles" {
    alert();
  }

  log(last_seen);
}
