// The Ice Carousel: a logic puzzle on a frozen lake whose middle turns.
import widgets/tooltips
import ./views/hours { Hours }
import ./views/message { Message }
import ./views/stage { Stage }
import ./views/toolbar { Toolbar }

view Page() {
  <div class="carousel dark">
    <header class="masthead">
      <h1>"The Ice Carousel"</h1>
    </header>
    <main>
      <div class="stage"><Stage/></div>
      <Toolbar/>
      <aside>
        <Hours/>
        <Message/>
      </aside>
    </main>
    <tooltips.Tooltips/>
  </div>
}
