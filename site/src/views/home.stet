// The page as it is between sessions.
import icons { Icon }
import widgets/tabs
import ./editor { Editor }
import ./library { Library }
import ./tonight { Tonight }

table Tab | label: Str {
  tonight | "Tonight"
  library | "Poses"
}

pub view Home() {
  var tab = Tab.tonight

  fn show(other: Tab) {
    @tab = other
    Window.scroll_to("home")
  }

  <main id="home" class="home">
    <header>
      <hgroup>
        <h1><Icon name={icons.moon}/>"Flowing Stretch"</h1>
        <p>"A guided stretch that finds a way around whatever is sore today."</p>
      </hgroup>
      <tabs.Tabs
        id="screens"
        aria-label="Screens"
        items={Tab.all}
        selected={@tab}
        on.select={@tab = value}
      >
        view label(each) { {each.label} }
      </tabs.Tabs>
    </header>
    <tabs.Panel id="screens">
      match @tab {
        :tonight => <Tonight on.pick_poses={show(:library)}/>
        :library => <div class="library">
          <Editor on.use={show(:tonight)}/><div><Library/></div>
        </div>
      }
    </tabs.Panel>
    <footer class="muted">"This isn’t medical advice. Come out of any pose that hurts."</footer>
  </main>
}
