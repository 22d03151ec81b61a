import widgets/tooltips
import ./views/minutes { Minutes }

view Page() {
  <div class="desk light">
    <header>
      <hgroup>
        <h1>"Who Was in the Room"</h1>
        <p>"Each draft minute goes to one councillor who heard all of it."</p>
      </hgroup>
    </header>
    <main class="book">
      <section class="leaf right" aria-label="Minutes"><Minutes/></section>
    </main>
    <tooltips.Tooltips/>
  </div>
}
