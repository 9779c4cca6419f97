// The first screen, which has every category.
import ../../src/categories
import ./layout { Shell }

view Overview() at "/" in Shell {
  live listed = await Server.categories.list()

  <h1>"Overview"</h1>
  if @listed.is_empty() { <p class="empty">"No categories yet"</p> }
  <ul class="list">
    for category in @listed {
      <li><a href="/categories/{category.id}">{category.label.name}</a></li>
    }
  </ul>
}
