// One item on an agenda.
import locale
import ../../src/account { Me }
import ../../src/agenda { RuledItem }
import ./ruling_view { RulingView, tone_of }

pub view ItemCard(number: Int, item: RuledItem, me: Me) {
  <article class="card stack item">
    <header>
      <h2>"{number}. {item.topic.title}"</h2>
      <span class="badge verdict {tone_of(item.ruling.verdict)}">{item.ruling.verdict.label}</span>
    </header>
    <p class="muted involves">
      if item.organizations.is_empty() {
        "Involves no outside organization"
      } else {
        "Involves {locale.list(item.organizations)}"
      }
    </p>
    <RulingView ruling={item.ruling} own_id={me.id}/>
  </article>
}
