// The bar along the top, and whatever else every screen has.
import icons { Icon }
import router
import widgets/tooltips

pub view Frame(children: view()) {
  live section = router.segments().first() else ""

  <div class="shell">
    <header class="dark">
      <a class="brand" href="/"><Icon name={icons.anchor}/>"Tanker Pool Points"</a>
      <nav>
        <a href="/" aria-current={if @section == "" { "page" }}>
          <Icon name={icons.trophy}/>"Points"
        </a>
      </nav>
    </header>
    <main class="flow">children()</main>
    <tooltips.Tooltips/>
  </div>
}
