import icons { Icon }
import ../rules/kinds { Kind }
import ../rules/rows { Body }

pub view KindIcon(kind: Kind) {
  match kind {
    :heading => <Icon name={icons.heading}/>
    :story => <Icon name={icons.newspaper}/>
    :picture => <Icon name={icons.image}/>
    :button => <Icon name={icons.mouse_pointer_click}/>
    :list => <Icon name={icons.list}/>
    :quote => <Icon name={icons.quote}/>
    :divider => <Icon name={icons.minus}/>
  }
}

pub view RowIcon(body: Body) {
  match body {
    :single(block) => <KindIcon kind={kinds.kind_of(block)}/>
    :columns(_) => <Icon name={icons.columns_2}/>
    :unsubscribe(_) => <Icon name={icons.door_open}/>
  }
}
