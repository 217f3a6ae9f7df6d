import widgets/toasts
import ./keys
import ./practice
import ./screen
import ./sounds  // Nothing calls it, but its tasks start with the page.
import ./speaker { BrowserSpeaker, Speaker }
import ./views/guide { Guide }
import ./views/home { Home }
import ./views/notices { NoticeList }
import ./views/summary { Summary }

with Speaker = BrowserSpeaker {}

// A plain toast can't be taken back, so it could end up over a question.
claim never uses toasts.show

task keep_screen_lit { await screen.keep_lit() }

view Page() {
  <div
    class="dark"
    on.pointerdown={keys.note_click()}
    on.keydown={keys.press(event)}
    on.keyup={keys.note_tab(event)}
  >
    match practice.session {
      none => <Home/>
      some(session) if session.is_over() => <Summary session={session}/>
      some(session) => <Guide session={session}/>
    }
    <NoticeList/>
  </div>
}
