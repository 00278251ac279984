// Matches a museum's old register with the objects that are found in its storage.
import icons { Icon }
import router
import site
import widgets/dialog
import widgets/toasts
import ./address { Screen }
import ./drafts
import ./museum
import ./rules/ledger { Ledger }
import ./rules/project { Project }
import ./screens/confirming { ConfirmButton }
import ./screens/identify { IdentifyScreen }
import ./screens/itemise { ItemiseScreen }
import ./screens/lists { ListsScreen }
import ./screens/missing { MissingScreen }
import ./screens/notices { NothingToMatch, Notices }
import ./screens/numbers { NumbersScreen }
import ./screens/place { ConfirmChoices, PlaceScreen }
import ./screens/sets { SetsScreen }
import ./screens/shelves { ShelvesScreen }

const config = site.Config { base: "./" }

// A number is issued only once it has been saved as used.
claim before Project.issue(_, _, issued) {
  any museum.reserve returned some(saved) { saved == issued }
}

claim never uses Ledger.issue except [Project.issue]

// Only the two Confirm buttons confirm, apart from a backup that she has agreed to restore. So a
// proposal counts for nothing until then.
claim never uses Ledger.confirm except [ConfirmButton, ConfirmChoices, museum.restore]
claim never uses Ledger.confirm except [Project.record_confirmation, Ledger.merge]
claim before museum.restore(_) { dialog.confirm returned true }

// Lists that were typed in go only once they're saved, or she has agreed.
claim before drafts.discard() {
  museum.set_lists returned true or dialog.confirm returned true
}

// Nothing is saved in any other way, and no handler calls for an empty ledger.
claim never uses Ledger.new

claim never uses Storage.set except [
  museum.change,
  museum.reserve,
  museum.count_pieces,
  museum.show_example,
  museum.reset_example,
  drafts.write,
  drafts.discard,
]

view Page() {
  // Drafts go with their tab, so the browser asks before it's left. They outlast the page's own
  // links.
  live leaving = router.hold_before_leaving(drafts.would_be_lost, "Leave without saving the lists?")

  task follow_links {
    run while @leaving.is_held

    @leaving.go_on()
  }

  // Only the query string changes, which the router doesn't count as a new screen.
  task start_at_the_top {
    restart on address.screen, address.set, address.object, address.itemised, address.placed

    Window.scroll_to("top")
  }

  <title>"{address.screen.title} · Old Register, Present Shelves"</title>
  <div id="top" class="shell">
    <header>
      <a class="brand" href={address.of_screen(:sets)}>
        <Icon name={icons.landmark}/>"Old Register, Present Shelves"
      </a>
      <Navigation current={address.screen}/>
    </header>
    <main class="flow">
      <Notices screen={address.screen}/>
      match address.screen {
        :lists => <ListsScreen/>
        :numbers => <NumbersScreen/>
        _ if not museum.has_both_lists => <NothingToMatch/>
        :sets if not address.itemised.is_empty() => <ItemiseScreen entry={address.itemised}/>
        :sets if not address.placed.is_empty() => <PlaceScreen
          key={(address.placed, museum.shows_example)}
          part={address.placed}
        />
        :sets => <SetsScreen part={address.set}/>
        :identify => <IdentifyScreen id={address.object}/>
        :missing => <MissingScreen/>
        :shelves => <ShelvesScreen/>
      }
    </main>
    <dialog.ConfirmDialog/>
    <toasts.ToastList/>
  </div>
}

view Navigation(current: Screen) {
  <nav>
    for screen in Screen.all {
      <a
        href={address.of_screen(screen)}
        aria-label={screen.title}
        aria-current={if screen == current { "page" }}
      >
        match screen {
          :sets => <Icon name={icons.coffee}/>
          :identify => <Icon name={icons.scan_search}/>
          :missing => <Icon name={icons.circle_dashed}/>
          :shelves => <Icon name={icons.library}/>
          :numbers => <Icon name={icons.tag}/>
          :lists => <Icon name={icons.clipboard_paste}/>
        }
        {screen.title}
        if screen == :identify and museum.has_both_lists and museum.waiting > 0 {
          <span class="badge warning">{museum.waiting}</span>
        }
      </a>
    }
  </nav>
}
