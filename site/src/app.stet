import ./entry { Entry }
import ./toast

var text = ""

view Page() {
  <main>
    <toast.Definitions/>
    <header class="masthead">
      <svg viewBox="-12 -12 24 24" aria-hidden="true"><toast.Slice outcome={:win}/></svg>
      <h1>"The Unlucky Toast Test"</h1>
    </header>
    <Entry text={edit @text} on.drop_toast={}/>
  </main>
}
