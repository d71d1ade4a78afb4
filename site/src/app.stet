import ./ui/grid_view { StateGrid }
import ./ui/studio

view Page() {
  <main class="app" class.dark={studio.is_dark} class.light={not studio.is_dark}>
    <StateGrid/>
  </main>
}
