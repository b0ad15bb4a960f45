// The frame of the page. The screens are in views/, and all that they show comes from rules/.
import icons { Icon }
import router
import site
import widgets/tooltips
import ./views/collisions_screen { CollisionsScreen }
import ./views/year_screen { YearScreen }

const config = site.Config { base: "./" }

table Screen | label: Str {
  year       | "The year"
  collisions | "Collisions"
}

// The screen is named in the query, so that any host of plain files can serve every address.
live screen = Screen.from_name(router.query("screen") else "") else :year

view Page() {
  <div class="shell side">
    <title>"{@screen.label} · Ordo"</title>
    <header>
      <a class="brand" href="?screen=year"><Icon name={icons.church}/>"Ordo"</a>
      <nav>
        <ScreenLink to={:year}><Icon name={icons.calendar_days}/></ScreenLink>
        <ScreenLink to={:collisions}><Icon name={icons.split}/></ScreenLink>
      </nav>
    </header>
    <main class="flow">
      match @screen {
        :year => <YearScreen/>
        :collisions => <CollisionsScreen/>
      }
    </main>
    <tooltips.Tooltips/>
  </div>
}

view ScreenLink(to: Screen, children: view()) {
  <a href="?screen={to.name}" aria-current={if to == @screen { "page" }}>
    children()
    {to.label}
  </a>
}
