// The frame of the page. The screens are in views/, and all that they show comes from rules/.
import icons { Icon }
import site
import ./views/year_screen { YearScreen }

const config = site.Config { base: "./" }

view Page() {
  <div class="shell side">
    <header>
      <a class="brand" href="?screen=year"><Icon name={icons.church}/>"Ordo"</a>
    </header>
    <main class="flow"><YearScreen/></main>
  </div>
}
