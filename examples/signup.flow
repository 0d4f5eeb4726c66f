private input user.age, user.phone;
public output log;

mask fn last_four(number) {
  return number % 10000;
}

fn main() {
  log("texted", last_four(user.phone));
  if user.age < 18 {
    log("asked a parent");
  }
}
