// The reasons to turn a call down. Each call makes its checks before it changes anything.

part of navhistory

fn Page.check_exists(self, frame: FrameId) fails Problem {
  if not @frames.has(frame) { fail :no_such_frame }
}

fn Page.check_has_document(self, frame: FrameId) fails Problem {
  @check_exists(frame)
  if @frames.at(frame).is_empty { fail :empty_frame }
}

// An error page mustn't change what its visit has for a later load.
fn Page.check_owns_visit(self, frame: FrameId) fails Problem {
  @check_has_document(frame)
  if @frames.at(frame).is_error_page { fail :error_page }
}

// Without this, a page could trap its user by navigating whenever Back is pressed.
fn Page.check_is_staying(self, frame: FrameId) fails Problem {
  claim fails == @is_being_left(frame)

  entry = @requests.destination() else return
  leaving = traversal.plan(@history, @frames, entry).leaving
  if leaving.any(root => @frames.subtree(root).has(frame)) { fail :being_left }
}

// The check on any script's navigation or reload. An empty frame has no document to be left.
fn Page.check_may_navigate(self, frame: FrameId) fails Problem {
  claim fails == not @may_navigate(frame)

  @check_exists(frame)
  if not @frames.at(frame).is_empty { @check_is_staying(frame) }
}

// The further check on an unprompted one. It ends its frame's own load at once. If the frame has a
// document, it also ends any traversal, and the loads below when it replaces that document.
fn Page.check_may_take_over(self, frame: FrameId, keeps_document: Bool) fails Problem {
  proved require @frames.has(frame)

  claim fails
    == if keeps_document and @has_document(frame) {
      @user_is_traversing() or @user_navigates_in(frame)
    } else {
      @load_overrules(frame)
    }

  if @frames.at(frame).is_empty {
    return @check_does_not_overrule(request => request.frame == frame)
  }

  taken = if keeps_document { Set.of([frame]) } else { Set.of(@frames.subtree(frame)) }
  @check_does_not_overrule(request => request.purpose is :traversal(_) or taken.has(request.frame))
}

// Turns down an unprompted report if any of the requests that it would end is the user's.
fn Page.check_does_not_overrule(self, would_end: pure fn(Request) -> Bool) fails Problem {
  if @requests.open.any((_, request) => request.is_users() and would_end(request)) {
    fail :overrules_user
  }
}
