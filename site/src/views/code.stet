// The card with code to copy.
import extra/code_view
import widgets/tabs
import ../rules/snippet { Language, Target }
import ../workbench
import ./field { Field }

pub view CodeCard() {
  var language = Language.javascript
  var is_y_down = true
  live code = snippet.write(workbench.design, workbench.physics, Target {
    language: @language,
    is_y_down: @is_y_down,
  })

  <section class="card code">
    <header>
      <h2>"Take it to your game"</h2>
      <div class="options">
        <Field setting={:tile_size}/>
        <label><input type="checkbox" checked={edit @is_y_down}/>"y points down"</label>
      </div>
    </header>
    if not workbench.design.is_corrected {
      <p class="note">
        "This code has the textbook constants. "
        <button class="link" on.click={workbench.set_corrected(true)}>
          "Use the corrected ones"
        </button>
      </p>
    }
    <tabs.Tabs
      id="languages"
      aria-label="Language"
      items={Language.all}
      selected={@language}
      on.select={@language = value}
    >
      view label(tab) { {tab.label} }
    </tabs.Tabs>
    <tabs.Panel id="languages">
      <code_view.Code
        text={@code}
        title={@language.file}
        language={if @language == :gdscript { "python" } else { @language.name }}
        line_numbers={false}
      />
    </tabs.Panel>
  </section>
}
