import widgets/toasts
import ./practice
import ./views/guide { Guide }
import ./views/home { Home }
import ./views/summary { Summary }

view Page() {
  <div class="dark">
    match practice.session {
      none => <Home/>
      some(session) if session.is_over() => <Summary session={session}/>
      some(session) => <Guide session={session}/>
    }
    <toasts.ToastList/>
  </div>
}
