// A small desktop in the theme's blended colors, whose controls answer to the pointer. The grid has
// all that it shows, so to a screen reader it's just a picture.
import icons { Icon }
import ../address { State }
import ../painting { Painting }
import ../samples
import ./mock_piece { Piece, Scene }

pub view MockDesktop(painting: Painting, is_linked: Bool = false) {
  live undrawn = samples.drawn_parts.filter(part => painting.theme.part_drawn_as(part) is none)
  live scene = Scene { painting: Frozen.of(painting), is_linked }

  <div class="mock">
    <div class="stage">
      <Piece scene={@scene} part="desktop" class="desktop">
        <div class="frame" role="img" aria-label="A window in this theme">
          <Sidebar scene={@scene}/>
          <Piece scene={@scene} part="window" class="window">
            <Titlebar scene={@scene}/>
            <Piece scene={@scene} part="body-text" class="body">
              <Files scene={@scene}/>
              <Form scene={@scene}/>
              <Menu scene={@scene}/>
            </Piece>
          </Piece>
        </div>
      </Piece>
    </div> if not @undrawn.is_empty() {
      <p class="undrawn">"To color more of this, add parts named {@undrawn.join(", ")}."</p>
    }
  </div>
}

view Titlebar(scene: Scene) {
  <Piece scene={scene} part="titlebar" class="titlebar">
    <Piece scene={scene} part="title">"Sketchbook"</Piece>
    <Piece scene={scene} part="close" class="control close">
      <Piece scene={scene} part="close-icon"><Icon name={icons.x}/></Piece>
    </Piece>
  </Piece>
}

view Sidebar(scene: Scene) {
  <Piece scene={scene} part="sidebar" class="sidebar">
    <Place scene={scene} label="Home"><Icon name={icons.house}/></Place>
    <Place scene={scene} label="Pictures" state={:selected}><Icon name={icons.image}/></Place>
    <Place scene={scene} label="Inbox" unread={12}><Icon name={icons.inbox}/></Place>
    <Place scene={scene} label="Starred"><Icon name={icons.star}/></Place>
    <Place scene={scene} label="Network" state={:disabled}><Icon name={icons.cloud_off}/></Place>
  </Piece>
}

view Place(scene: Scene, label: Str, state: State = :rest, unread: Int = 0, children: view()) {
  <Piece scene={scene} part="nav" state={state} class="control item">
    <Piece scene={scene} part="nav-icon" state={state}>children()</Piece>
    <Piece scene={scene} part="nav-text" state={state}>{label}</Piece>
    if unread > 0 {
      <Piece scene={scene} part="badge" class="count">
        <Piece scene={scene} part="badge-text">{unread}</Piece>
      </Piece>
    }
  </Piece>
}

view Files(scene: Scene) {
  <div class="files">
    <FileRow scene={scene} name="Harbor at dawn" size="4.2 MB"/>
    <FileRow scene={scene} name="Moth studies" size="860 KB" state={:selected}/>
    <FileRow scene={scene} name="Tide pools" size="12 MB"/>
    <FileRow scene={scene} name="Old brushes" size="Offline" state={:disabled}/>
    <div class="line note">
      <Piece scene={scene} part="caption">"1 of 4 chosen"</Piece>
      <Piece scene={scene} part="link" class="control underlined">"Share album"</Piece>
    </div>
  </div>
}

view FileRow(scene: Scene, name: Str, size: Str, state: State = :rest) {
  <Piece scene={scene} part="row" state={state} class="control item line">
    <Piece scene={scene} part="row-text" state={state}>{name}</Piece>
    <Piece scene={scene} part="row-detail" state={state}>{size}</Piece>
  </Piece>
}

view Form(scene: Scene) {
  <div class="form">
    <div class="line">
      <Field scene={scene} ink="field-text" text="Moth studies" state={:selected}/>
      <Field scene={scene} ink="placeholder" text="Add a tag"/>
    </div>
    <div class="line">"Keep a copy here" <Switch scene={scene} state={:selected}/></div>
    <div class="line">"Show the location" <Switch scene={scene} state={:rest}/></div>
    <div class="line actions">
      <Button scene={scene} fill="delete" ink="delete-text" label="Erase"/>
      <Button scene={scene} fill="button" ink="button-text" label="Revert" state={:disabled}/>
      <Button scene={scene} fill="button" ink="button-text" label="Later"/>
      <Button scene={scene} fill="primary" ink="primary-text" label="Publish"/>
    </div>
  </div>
}

view Field(scene: Scene, ink: Literal, text: Str, state: State = :rest) {
  <Piece scene={scene} part="field-edge" state={state} class="control edge">
    <Piece scene={scene} part="field" state={state} class="field">
      <Piece scene={scene} part={ink} state={state}>{text}</Piece>
    </Piece>
  </Piece>
}

view Switch(scene: Scene, state: State) {
  <Piece scene={scene} part="switch" state={state} class="control track track-{state.name}">
    <Piece scene={scene} part="switch-knob" state={state} class="knob"></Piece>
  </Piece>
}

view Button(scene: Scene, fill: Literal, ink: Literal, label: Str, state: State = :rest) {
  <Piece scene={scene} part={fill} state={state} class="control push">
    <Piece scene={scene} part={ink} state={state}>{label}</Piece>
  </Piece>
}

view Menu(scene: Scene) {
  <Piece scene={scene} part="menu" class="popup">
    <MenuItem scene={scene} label="Open"/>
    <MenuItem scene={scene} label="Duplicate" state={:hover}/>
    <MenuItem scene={scene} label="✓ Pinned" state={:selected}/>
    <MenuItem scene={scene} label="Paste" state={:disabled}/>
  </Piece>
}

view MenuItem(scene: Scene, label: Str, state: State = :rest) {
  <Piece scene={scene} part="menu-item" state={state} class="control item">
    <Piece scene={scene} part="menu-text" state={state}>{label}</Piece>
  </Piece>
}
