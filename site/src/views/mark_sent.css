.mark-sent { display: grid; gap: .3rem; text-align: center }
