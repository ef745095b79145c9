const cut = Fault.bad_line("offer m 0", :bad_payload)

test judge {
  :tick, :done, :out_of_time, none              => none
  :tick, :ended, none, :exited(0)               => :exited(0)
  :stop, :ended, :helpers_overdue, :exited(0)   => none
  :stop, :ended, none, :exited(7)               => :exited(7)
  :stop, :ended, :out_of_time, none             => :hung_up
  :tick, :cut_line(cut), none, :killed(9)       => :killed(9)
  :stop, :cut_line(cut), none, :exited(0)       => cut
  :tick, :unread, :out_of_time_after_exit, none => :unread_input
  :tick, :silent, :out_of_time, none            => :no_answer
  :tick, :silent, :out_of_time_after_exit, none => :no_answer_after_exit
  :stop, :ended, :stopped_by_terminal, none     => :used_terminal
}
