# Follow My Tail

Lead warthog piglets through tall grass with a raised tail that both they and the predators can see.
