// The diameter to aim for, and the walls that every layout has to keep.
import ./length_field { LengthField }

pub view LimitsPanel() {
  <div class="limits">
    <LengthField field={:target}/>
    <p>"The dashed ring. The search looks for the smallest tip, whatever the target."</p>
    <LengthField field={:wall}/>
    <p>"No two parts come closer than this."</p>
    <LengthField field={:outer_wall}/>
    <p>"No part comes closer than this to the outside."</p>
    <LengthField field={:slack}/>
    <p>"How much more than its wall may lie between a part and its neighbor, or the rim."</p>
  </div>
}
