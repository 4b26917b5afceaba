// A member's own stretch of the ring: their watcher, themselves, and the person whom they watch.
import avatar { Avatar }
import icons { Icon }

pub view Neighbors(watcher: Str, own_name: Str, watched: Str) {
  <a class="neighbors" href="/ring">
    <Neighbor name={watcher} caption="watches you"/>
    <Icon name={icons.move_right}/>
    <Neighbor name={own_name} caption="you"/>
    <Icon name={icons.move_right}/>
    <Neighbor name={watched} caption="you watch"/>
  </a>
}

view Neighbor(name: Str, caption: Str) {
  <span class="neighbor"><Avatar name={name}/><b>{name}</b><small>{caption}</small></span>
}
