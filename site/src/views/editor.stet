// Her own sequence, which she builds from the library beside it.
import icons { Icon }
import extra/sortable { Sortable }
import ../choices
import ../rules/sequences { Stretch }
import ../rules/steps { Breaths }
import ./library { Portrait }

pub view Editor(on.use) {
  <section class="editor" aria-label="Your own sequence">
    <h2>"Your own sequence"</h2>
    <p class="muted">
      "Add the stretches that you want, and drag them into order. The movements between them are found for you."
    </p>
    <Sortable
      items={choices.own}
      id={stretch => stretch.pose}
      name={stretch => "{stretch.pose.title}"}
      label="Your stretches"
      on.move={choices.reorder(value)}
    >
      view row(stretch) { <Row stretch={stretch}/> }
    </Sortable>
    <button
      class="primary"
      disabled={choices.own.is_empty()}
      on.click={
        choices.choose(:own)
        on.use()
      }
    >
      "Use it tonight"
    </button>
  </section>
}

view Row(stretch: Stretch) {
  <div class="stretch">
    <Portrait pose={stretch.pose}/>
    <div class="words">
      <span>{stretch.pose.title}</span>
      <small>
        {stretch.breaths.with_noun("breath", "breaths")}
        if stretch.pose.is_one_sided { " a side" }
      </small>
    </div>
    <Adjust stretch={stretch} by={-1} label="Fewer"><Icon name={icons.minus}/></Adjust>
    <Adjust stretch={stretch} by={1} label="More"><Icon name={icons.plus}/></Adjust>
    <button
      class="ghost icon small"
      aria-label="Remove {stretch.pose.title}"
      on.click={choices.remove(stretch.pose)}
    >
      <Icon name={icons.x}/>
    </button>
  </div>
}

view Adjust(stretch: Stretch, by: Int, label: Str, children: view()) {
  live adjusted = Breaths.of(stretch.breaths + by)

  <button
    class="ghost icon small"
    aria-label="{label} breaths in {stretch.pose.title}"
    disabled={@adjusted is none}
    on.click={if @adjusted is some(breaths) { choices.set_breaths(stretch.pose, breaths) }}
  >
    children()
  </button>
}
