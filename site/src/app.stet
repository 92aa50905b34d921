import ./rules/departments { department }
import ./scene/scene { Scene }

view Page() {
  <main class="dark">
    <h1>"The Same Present Twice"</h1>
    <Scene shop={department(12)}/>
  </main>
}
