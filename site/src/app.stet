import widgets/toasts
import ./views/code { CodeCard }
import ./views/comparison { ComparisonCard }
import ./views/constants { ConstantsCard }
import ./views/controls { Controls }
import ./views/frames { FramesCard }
import ./views/gap { GapCard }
import ./views/masthead { Masthead }
import ./views/reach { ReachCard }

view Page() {
  <div class="page dark">
    <Masthead/>
    <main>
      <div class="bench">
        <div class="results"><ConstantsCard/><GapCard/></div>
        <Controls/>
      </div>
      <div class="details"><ReachCard/><ComparisonCard/><CodeCard/><FramesCard/></div>
    </main>
    <toasts.ToastList/>
  </div>
}
