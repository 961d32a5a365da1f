textarea { min-height: 14rem; max-height: 24rem; font-size: 1.05rem }
footer { align-items: center }
