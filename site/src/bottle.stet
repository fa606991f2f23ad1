// A bottle of water, which is as tall as `--bottle-height`.

pub view Bottle(is_empty: Bool = false) {
  <svg class="bottle" class.drained={is_empty} viewBox="0 0 20 44" aria-hidden="true">
    <path class="glass" d="M7 7h6v3q5 3 5 8v21q0 4 -4 4h-8q-4 0 -4 -4v-21q0 -5 5 -8Z"/>
    if not is_empty { <path class="band" d="M2 22h16v10h-16Z"/> }
    <rect class="lid" x="6" y="1" width="8" height="5" rx="1.5"/>
  </svg>
}
