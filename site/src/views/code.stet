// The card with code to copy.
import extra/code_view
import widgets/tabs
import ../rules/snippet { Language, Target }
import ../workbench
import ./controls { Field }

pub view CodeCard() {
  var language = Language.javascript
  var is_y_down = true
  live code = snippet.write(workbench.design, workbench.physics, Target {
    language: @language,
    is_y_down: @is_y_down,
  })

  <section class="card code">
    <header>
      <h2>"Take it to your game"</h2>
      <div class="options">
        <Field setting={:tile_size}/>
        <label><input type="checkbox" checked={edit @is_y_down}/>"y points down"</label>
      </div>
    </header>
    <tabs.Tabs
      id="languages"
      aria-label="Language"
      items={Language.all}
      selected={@language}
      on.select={@language = value}
    >
      view label(tab) { {tab.label} }
    </tabs.Tabs>
    <tabs.Panel id="languages">
      <code_view.Code
        text={@code}
        title={@language.file}
        language={if @language == :gdscript { "python" } else { @language.name }}
        line_numbers={false}
      />
    </tabs.Panel>
  </section>
}
