// Matches a museum's old register with the objects that are found in its storage.
import icons { Icon }
import site
import ./address { Screen }
import ./screens/sets { SetsScreen }

const config = site.Config { base: "./" }

view Page(screen: Screen = :sets, set: Text = "") at "/" {
  <title>"{screen.title} · Old Register, Present Shelves"</title>
  <div class="shell">
    <header>
      <a class="brand" href="?"><Icon name={icons.landmark}/>"Old Register, Present Shelves"</a>
    </header>
    <main class="flow">
      match screen {
        :sets => <SetsScreen number={set}/>
      }
    </main>
  </div>
}
