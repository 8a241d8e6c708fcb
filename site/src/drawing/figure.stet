// A large drawing on its cloth, which can be zoomed, with a key to its colors.
import extra/zoomable { Zoomable }
import /share/fragments { FragmentId }
import /share/groups { Group }
import /share/pairs { Edge, Pair }
import ./group_drawing { GroupDrawing }

// The parameters are as for `GroupDrawing`, and `marks_mean` says why edges are marked.
pub view Figure(
  groups: [Group],
  trial: Pair? = none,
  marked: [Edge] = [],
  marks_mean: Str = "",
  current: FragmentId? = none,
) {
  <figure>
    <div class="cloth">
      <Zoomable label="Drawing">
        <GroupDrawing groups={groups} trial={trial} marked={marked} current={current}/>
      </Zoomable>
    </div>
    <figcaption class="row muted">
      <span class="key joined">"Joined"</span>
      <span class="key">"Free"</span>
      if not marked.is_empty() { <span class="key marked">{marks_mean}</span> }
      <span class="end">"Not to scale"</span>
    </figcaption>
  </figure>
}

// Draws the groups of a test put together, if it has two edges that are free to meet, and otherwise
// side by side.
pub view Comparison(groups: [Group], edges: [Edge], marks_mean: Str) {
  live pair = if edges is [one, other] { Pair.between(one, other) } else { none }
  live are_free = edges.all(edge => groups.any(group => group.has_free(edge)))

  <div class="previews">
    if @pair is not none and @are_free {
      <Figure groups={groups} trial={@pair} marked={edges} marks_mean={marks_mean}/>
    } else {
      for group in groups key group.id() {
        <Figure groups={[group]} marked={edges} marks_mean={marks_mean}/>
      }
    }
  </div>
}
