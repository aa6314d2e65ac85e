product,range_low,range_high,freezes_at,allowed_loss_hours,allowed_gap_minutes
strawberries,0,4,-0.8,96,30
lettuce,0,4,-0.2,144,45
