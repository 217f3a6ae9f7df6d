// Shows the notices, as long as no question is open.
import widgets/toasts
import ../notice_board
import ../notice_list { Notice }
import ../question

const notice_time = 9s

pub view NoticeList() {
  if question.open is none {
    for due in notice_board.notices.all { <Toast due={due}/> }
  }
  <toasts.ToastList/>
}

// Only a toast with a button goes when its task is stopped, or says when it has gone. There's
// nothing for the button to do, so style.css hides it.
view Toast(due: Notice) {
  task show {
    _ = await toasts.show_with_button(due.text(), "", duration: notice_time)
    notice_board.forget(due.id)
  }
}
