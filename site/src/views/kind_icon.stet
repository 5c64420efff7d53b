import icons { Icon }
import ../rules/item { Kind }

pub view KindIcon(kind: Kind) {
  match kind {
    :product => <Icon name={icons.package}/>
    :assembly => <Icon name={icons.component}/>
    :part => <Icon name={icons.bolt}/>
  }
}
