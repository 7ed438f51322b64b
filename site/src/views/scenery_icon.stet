import icons { Icon }
import ../rules/scenery { Scenery }

pub view SceneryIcon(scenery: Scenery) {
  match scenery {
    :fields => <Icon name={icons.wheat}/>
    :sparse_poplars => <Icon name={icons.tree_deciduous}/>
    :close_poplars => <Icon name={icons.trees}/>
    :walls => <Icon name={icons.brick_wall}/>
    :fog => <Icon name={icons.cloud_fog}/>
  }
}

pub view SceneryName(scenery: Scenery) {
  <span class="scenery-name">
    <span class="swatch scenery-{scenery.name}"><SceneryIcon scenery={scenery}/></span>
    {scenery.label}
  </span>
}
