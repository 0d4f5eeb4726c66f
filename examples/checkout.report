LEAKS

leak 1: card.cvv reaches analytics on line 17, as data
  17 | analytics(last_four(card.cvv));  # card.cvv is read, passed to last_four as n
  11 | return n % 10000;                # returned
  17 | analytics(last_four(card.cvv));  # comes back from last_four, NOT APPROVED, written to analytics

leak 2: card.cvv reaches db on line 18, as data
  18 | db(card.cvv);  # card.cvv is read, written to db

APPROVED RELEASES

release 1: last_four on line 16 releases card.number to receipt on line 16
  16 | receipt(last_four(card.number));  # card.number is read, passed to last_four as n
  11 | return n % 10000;                 # returned
  16 | receipt(last_four(card.number));  # comes back from last_four, MASKED, written to receipt

last_four on line 17 isn't approved to release card.cvv to analytics on line 17.
Never used: the allow on line 8.
Found 2 leaks and 1 approved release.
