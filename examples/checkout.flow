// A checkout that says where each part of a card may go, and has two mistakes in it.
private input card.number, card.cvv;
public output receipt, analytics;
private output gateway, db;

allow card.number, card.cvv to gateway;
allow card.number through last_four to receipt;
allow card.number through last_four to analytics;

mask fn last_four(n) {
  return n % 10000;
}

fn main() {
  gateway(card.number, card.cvv);
  receipt(last_four(card.number));
  analytics(last_four(card.cvv));
  db(card.cvv);
}
