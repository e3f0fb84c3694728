// The page: a stage to draw on, and a sidebar.
import widgets/dialog { ConfirmDialog }
import widgets/toasts { ToastList }
import widgets/tooltips { Tooltips }

import ./autosave
import ./downloads { DownloadButtons }
import ./gallery { Gallery }
import ./keys
import ./pair { Pair }
import ./palm
import ./shelf
import ./shelf_view { Shelf }
import ./stage { Stage, Status }
import ./toolbar { Toolbar }
import ./unread { UnreadNotices }

// Nothing makes room on the shelf without offering it to the open design.
claim never uses shelf.remove except [autosave.discard]

view Page() {
  <div class="app" on.mount={palm.listen()} on.keydown={keys.press(event)}>
    <header>
      <h1>"Two Creatures, " <em>"One Edge"</em></h1>
      <p>"Redraw one, and its partner gives up exactly that space."</p>
      <UnreadNotices/>
    </header>
    <main><Stage/><Toolbar/><Status/></main>
    // The shelf comes last, so that however long it grows, it buries nothing.
    <aside><Pair/><Gallery/><DownloadButtons/><Shelf/></aside>
    <ConfirmDialog/>
    <ToastList/>
    <Tooltips/>
  </div>
}
