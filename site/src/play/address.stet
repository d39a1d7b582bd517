// Which street is open. It's kept in the page's address, so that a link shares it.
import locale
import router
import ../streets/plan { Number }

pub live number: Number = number_in(router.query("street") else "") else 1
pub live street = plan.street_for(@number)

fn number_in(text: Str) -> Number? { Number.of(try text.to_int()) }

pub fn go_to(chosen: Number) { router.replace("?street={chosen}") }

pub fn go_to_tonight() {
  if locale.local_date(Clock.now()) is some(today) { go_to(plan.number_for(today)) }
}
