// A large drawing on its cloth, which can be zoomed, with a key to its colors.
import extra/zoomable { Zoomable }
import /share/fragments { FragmentId }
import /share/groups { Group }
import /share/pairs { Edge, Pair }
import ./group_drawing { GroupDrawing }

// The parameters are as for `GroupDrawing`, and `marks_mean` says why edges are marked.
pub view Figure(
  groups: [Group],
  trial: Pair? = none,
  marked: [Edge] = [],
  marks_mean: Str = "",
  current: FragmentId? = none,
) {
  <figure>
    <div class="cloth">
      <Zoomable label="Drawing">
        <GroupDrawing groups={groups} trial={trial} marked={marked} current={current}/>
      </Zoomable>
    </div>
    <figcaption class="row muted">
      <span class="key joined">"Joined"</span>
      <span class="key">"Free"</span>
      if not marked.is_empty() { <span class="key marked">{marks_mean}</span> }
      <span class="end">"Not to scale"</span>
    </figcaption>
  </figure>
}
