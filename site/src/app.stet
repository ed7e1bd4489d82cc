import icons { Icon }
import ./welcome { Welcome }

view Page() {
  <div class="page">
    <header class="masthead">
      <h1><Icon name={icons.gavel}/>"Calling the Next Bid"</h1>
    </header>
    <main><Welcome/></main>
  </div>
}
