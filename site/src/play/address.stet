// Which street is open. It's kept in the page's address, so that a link shares it.
import router
import ../streets/plan { Number }

pub live number: Number = number_in(router.query("street") else "") else 1
pub live street = plan.street_for(@number)

fn number_in(text: Str) -> Number? { Number.of(try text.to_int()) }

pub fn go_to(chosen: Number) { router.replace("?street={chosen}") }
