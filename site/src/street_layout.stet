// Goes around the screens about one street.
import router
import ../../src/account
import ../../src/streets
import ./layout { Shell }

pub view StreetLayout(id: Text, children: view()) at "/streets/{id}" in Shell {
  live street = await Server.streets.one(id)
  live is_coordinator = await Server.account.is_coordinator()

  <title>{@street.details.name}</title>
  <header class="street-head">
    <h1>{@street.details.name}</h1>
    <nav aria-label="This street" class="screen-only">
      if @is_coordinator {
        <Section id={id} name="plan">"Plan"</Section>
      }
      <Section id={id} name="sheet">"Crew sheet"</Section>
      <Section id={id} name="knocks">
        "Doors to knock"
        if @street.knock_count > 0 { <span class="badge danger">"{@street.knock_count}"</span> }
      </Section>
      if @is_coordinator {
        <Section id={id} name="tell">"Households to tell"</Section>
        <Section id={id} name="doors">"Addresses"</Section>
        <Section id={id} name="letters">"Letters"</Section>
      }
    </nav>
  </header>
  children()
}

view Section(id: Str, name: Str, children: view()) {
  <a href="/streets/{id}/{name}" aria-current={if router.segments().last() == name { "page" }}>
    children()
  </a>
}
