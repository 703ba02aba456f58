// The steps behind a script's navigation, a reload and a pushState, whether the user prompted them
// or not.

part of navhistory

fn Page.follow_script(
  edit self,
  frame: FrameId,
  url: [u8],
  handling: Handling,
  is_unprompted: Bool,
) -> List<Instruction> fails Problem {
  claim fails
    == (not (old self).may_navigate(frame)
      or (is_unprompted and (old self).script_overrules(frame, url)))
  claim if fails { identical(self, old self) }
  claim if is_unprompted { @keeps_users_tickets(old self) and @sets_no_trap(old self) }
  claim @travels_only_for(old self, none)
  claim if succeeds {
    commits(result).is_empty() and identical(@frames, old @frames)
  }

  claim if succeeds { @has_superseded(old self, frame) }
  claim if succeeds {
    if not (old self).has_document(frame) {
      @has_started(old self, Request { ..(old self).first_load(frame), url }, result)
    } else {
      @has_begun(old self, frame, url, handling, is_unprompted, result)
    }
  }

  @check_may_navigate(frame)
  if is_unprompted {
    @check_may_take_over(frame, keeps_document: @is_jump(frame, url))
  }

  var out = List<Instruction>()
  if @frames.at(frame).is_empty {
    @load(Request { ..@first_load(frame), url }, edit out)
  } else {
    @navigate(frame, url, handling, is_unprompted, edit out)
  }

  out
}

fn Page.load_again(edit self, frame: FrameId, is_unprompted: Bool) -> List<Instruction>
    fails Problem {
  claim fails
    == (not (old self).may_navigate(frame) or (is_unprompted and (old self).load_overrules(frame)))
  claim if fails { identical(self, old self) }
  claim if is_unprompted { @keeps_users_tickets(old self) and @sets_no_trap(old self) }
  claim @has_page_of(old self)
  claim if succeeds { commits(result).is_empty() }
  claim if succeeds { @has_superseded(old self, frame) }

  // **No lost work.**
  claim if succeeds {
    if (old self).has_document(frame) {
      @has_departed(
        old self,
        (old self).return_to(frame, old @history.position, Navigation {
          purpose: :reload,
          is_unprompted,
        }),
        result,
      )
    } else {
      @has_started(old self, (old self).first_load(frame), result)
    }
  }

  @check_may_navigate(frame)
  if is_unprompted { @check_may_take_over(frame, keeps_document: false) }

  var out = List<Instruction>()
  if @frames.at(frame).is_empty {
    @load(@first_load(frame), edit out)
  } else {
    @abort_traversal(edit out)
    request = @return_to(frame, @history.position, Navigation { purpose: :reload, is_unprompted })
    @depart_alone(request, edit out)
  }

  out
}

fn Page.push_state(
  edit self,
  frame: FrameId,
  url: [u8],
  state: [u8],
  is_unprompted: Bool,
) -> List<Instruction> fails Problem {
  claim fails
    == (not (old self).may_push(frame) or (is_unprompted and (old self).user_is_traversing()))
  claim if fails { identical(self, old self) }
  claim if is_unprompted { @keeps_users_tickets(old self) and @sets_no_trap(old self) }
  claim if succeeds {
    commits(result).is_empty() and identical(@frames, old @frames)
  }

  claim if succeeds {
    @has_added_entry(old self)
      and @has_marked_hops(old self, frame, is_unprompted)
      and @has_made_room(old self, frame, is_unprompted)
      and not @used.has(frame)
      and @current_visit(frame) == Visit { ..(old self).current_visit(frame), url, state }
  }

  // **No lost push.** No reload is left to commit over the user's entry. Any other load goes on,
  // apart from a traversal's.
  claim @requests.issued == old @requests.issued
  claim if succeeds {
    every ticket, request in old @requests.open {
      @is_open(ticket) == match request.purpose {
        :traversal(_) => false
        :reload => is_unprompted or request.frame != frame
        :new_entry | :replacement | :first_document => true
      }
    }
  }

  @check_owns_visit(frame)
  @check_is_staying(frame)
  if is_unprompted {
    @check_does_not_overrule(request => request.purpose is :traversal(_))
  }

  var out = List<Instruction>()
  @abort_traversal(edit out)
  if not is_unprompted {
    @requests.abort_where(
      request => request.frame == frame and request.purpose is :reload,
      edit out,
    )
  }

  @record(frame, :new_entry, Visit { ..@current_visit(frame), url, state }, is_unprompted)
  out
}
