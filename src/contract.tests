import ../share/terms { usual_terms }
import ./dates { feb, march }

test "terms that were saved with no date have always been in force, so new ones never replace them" {
  flat = Terms { free_days: 0, steps: [], last_rate: 10 }
  amended = with_terms(Contract.upgrade(usual_terms), flat, march(1))
  expect amended.terms_on(each(Date { ..feb(1), year: 1999 }, feb(28))) == usual_terms
  expect amended.terms_on(march(1)) == flat and amended.current() == flat
}
