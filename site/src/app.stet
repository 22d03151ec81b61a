import widgets/toasts
import widgets/tooltips
import ./views/minutes { Minutes }
import ./views/register { Register }

view Page() {
  <div class="desk light">
    <header>
      <hgroup>
        <h1>"Who Was in the Room"</h1>
        <p>"Each draft minute goes to one councillor who heard all of it."</p>
      </hgroup>
    </header>
    <main class="book">
      <section class="leaf left" aria-label="Councillors"><Register/></section>
      <section class="leaf right" aria-label="Minutes"><Minutes/></section>
    </main>
    <toasts.ToastList/>
    <tooltips.Tooltips/>
  </div>
}
